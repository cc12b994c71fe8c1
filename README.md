# Script Pages in Eighths

`eighths SCRIPT` lists a script's scenes, with their lengths in eighths of a page.
