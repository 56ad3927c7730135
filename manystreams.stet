// Compresses thousands of streams over one reliable, ordered link, in a fixed amount of memory.
//
// Each stream's window of history is made of pages from one pool, and pages move toward the streams
// that gain the most from them. Give a Compressor and a Decompressor the same Settings, and pass
// all that the first writes to the second.

pub module

import ./link/compressor
import ./link/damaged
import ./link/decompressor
import ./settings
import ./sharing/limits

pub type Settings = settings.Settings
pub type Count = settings.Count
pub type PageSize = settings.PageSize
pub type WindowPages = settings.WindowPages

pub type Compressor = compressor.Compressor
pub type UnknownStream = compressor.UnknownStream
pub type BadLimits = limits.BadLimits

pub type Decompressor = decompressor.Decompressor
pub type Event = decompressor.Event
pub type Damaged = damaged.Damaged
