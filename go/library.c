// cgo compiles only the C files that are in the package's own folder.
#include "lib/curriculum_rt.c"
#include "lib/curriculum_try.c"
