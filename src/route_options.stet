// Options for the routes that handle a whole set of files. Each allows for the largest set: the
// most files, with the longest paths, each in deep folders of its own.
import server/http

// Many clients escape all but ASCII in their JSON, which can triple a path's size.
pub const large_body = http.Options { max_body: 64 << 20 }

pub const long_write = http.Options { cpu: 5s }

// With a time limit, `cpu` bounds each stretch that holds up other requests, and not the total.
// These routes encode their replies inside `database.read`, which shares the core, so the longest
// stretch is copying the reply out.
pub const long_read = http.Options { memory: 1 << 30, time_limit: 60s, cpu: 2s }
