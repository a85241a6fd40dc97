// What a trace is made of.

// A time on the rig's clock, in whatever unit the rig counts.
pub type Time = u64

// The number of an interrupt line. A line of text in a trace file is always called a row.
pub type LineNumber = u64

pub type Action = edge | mask | unmask | service

pub data Event { time: Time, action: Action, line: LineNumber }
