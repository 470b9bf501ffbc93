# Household portfolio sale drafts

A TCP server that chooses which purchase lots a household sells to raise cash.
