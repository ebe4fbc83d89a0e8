// A read-only volume in which every downloaded prefix is a working file system.

pub module
