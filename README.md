# greenhouse
A package that checks gardeners' uploaded control routines before they run, so that an accepted one never indexes outside a buffer or divides by zero.
