// The memory and time that a request may take, where the defaults are too little.
import server/http

// For the routes that work on a whole document.
pub const heavy = http.Options { memory: 1 << 30, time_limit: 120s, cpu: 10s }
