# Deadline Chain Outline

A full-screen terminal program for a docket clerk. SPEC.md describes it.
