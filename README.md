# rollplot

Turns and places one-bit drawings across a paper roll. So far it lists the drawings in PBM files.
