// Loads one large delimited file on all cores.

pub module
