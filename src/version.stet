// The versions of the format. A reader reads them all, and a writer writes the latest.
//
// Version 2 adds a mark to each page's header, and learns sags only while the load is changing.
// Version 3 has the same layout, and keeps missing and stray readings out of the sags.

pub type Version = u8 where 1 <= it <= latest_version

pub const latest_version = 3
