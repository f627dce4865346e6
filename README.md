# Parking Garage Arrow Checker

Reads a text drawing of a one-way parking garage. SPEC.md says what it's to do.
