# helpscript
Builds the troubleshooting script with the lowest average effort. SPEC.md describes it.
