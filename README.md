# Type Through the Flood

A relay that keeps a chatty service's console usable. SPEC.md describes it.
