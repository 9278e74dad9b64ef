// Decodes DNS messages, and packs replies into a size limit.

pub module
