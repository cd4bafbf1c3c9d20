// cgo compiles this file, and so the C that the library's build wrote in native/.
#include "native/holdings_rt.c"
#include "native/holdings_try.c"
