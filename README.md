# Beamline Landing Space

An HTTP service that receives experiment files into limited storage. SPEC.md describes it.
