# drifting
An array whose entries each change at their own steady rate. SPEC.md describes it.
