# Sprite Sheet Source Match

`spritematch` locates artists' source frames inside a finished sprite sheet.
