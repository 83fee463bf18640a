// The command's default settings for a 16-bit scan, for tests that don't go through its options.
import ./detect
import ./trace

pub const detection = detect.Settings { brightest: 65535, threshold: 15.0, leak: 0.1 }
pub const tracing = trace.Settings { max_width: 16, margin: 2, look_ahead: 64 }
