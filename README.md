# Independent Source Verdict Desk

An HTTP service for a newsroom's fact-checking desk. SPEC.md says what it's for.
