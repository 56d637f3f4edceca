# Beds on the Platform

An HTTP service that books work teams onto an offshore platform against cabins, lifeboat places and
flights. SPEC.md has the brief, and NOTES.md has the rules.
