// Makes a list of a string literal's bytes, without the zero that C adds.
#include "dnsfit.h"

// A list of our own has a capacity of 0, so the library reads it in place and never frees it.
#define LIST(literal) ((dnsfit_U8List){(uint8_t *)(literal), sizeof(literal) - 1, 0})
