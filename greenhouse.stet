// Checks gardeners' control routines before they run.

pub module
