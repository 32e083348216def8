# eagerness
Decides which derived values in a dependency graph to keep fresh and which to compute when asked.
