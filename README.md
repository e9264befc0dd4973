# quoted_table
A Stet package that loads one large delimited file on all cores. SPEC.md describes it.
