// Plans a spacecraft's command load. Commands are queued with absolute or relative time tags, and
// resolved into a timeline in which each has a tick of its own.

pub module
