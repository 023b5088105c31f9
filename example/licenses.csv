license,customer,package,start,end,terms
L-1,acme,Tax,2024-01-01,2025-12-31,lasting
L-2,acme,Trade,2026-01-01,2026-12-31,temporary
L-3,baker,Tax,2026-01-01,,temporary
