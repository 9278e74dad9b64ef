// Answers queries for a small zone called "example".
#include "dnsfit.h"

// Builds the zone. Call it once, before `answer_query`.
void load_zone(void);

// Returns false if the datagram should get no reply. Otherwise free `packed` with
// dnsfit_drop_Packed.
bool answer_query(dnsfit_Bytes datagram, dnsfit_Packed *packed);
