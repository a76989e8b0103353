# creatures

A Stet package that evolves smooth-valued cell fields, finds the blobs in them and follows those through splits and mergers. SPEC.md describes it.
