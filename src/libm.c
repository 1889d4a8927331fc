// The C side of libm.stet. Without -fno-builtin, the compiler would use its own sqrt.
// cc: -fno-builtin -lm
#include "stet.h"
#include <math.h>

#ifndef __GLIBC__
#error "This program needs the GNU C library."
#endif

static double libm_hypot(double x, double y) { return hypot(x, y); }

static double libm_sqrt(double x) { return sqrt(x); }

static double libm_log10(double x) { return log10(x); }
