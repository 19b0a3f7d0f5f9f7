// Keeps buried treasure secret from a mining game's clients.

pub module

import ./core/catalog
import ./core/grid

pub type Cell = grid.Cell

pub type Side = grid.Side

pub type ChunkCoordinate = grid.ChunkCoordinate

pub type Block = grid.Block
pub type Position = grid.Position
pub type ChunkPosition = grid.ChunkPosition
pub type Change = grid.Change
pub type BadLists = catalog.BadLists
