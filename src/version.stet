// The versions of the format. A reader reads them all, and a writer writes the latest.
//
// Version 2 adds a mark to each page's header, and learns sags only while the load is changing.

pub type Version = u8 where 1 <= it <= latest_version

pub const latest_version = 2
