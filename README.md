# arriving
A read-only volume layout in which every downloaded prefix is a working file system.
