# veil

A package that disguises unexposed blocks before a game server sends its world, and reveals the real
ones as players dig.
