# What's Still on Board

Compares two ways to run a spacecraft's recorder through missed passes and lost acknowledgments.
