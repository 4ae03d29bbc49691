# Sharing the Dance Plaza

A full-screen terminal program that finds the quietest volumes at which several dance groups can
share a plaza.
