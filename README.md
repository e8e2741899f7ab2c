# bank

A command that stores the shortest small expression for each distinct behavior in a few bytes, so that a coding lesson can offer hints without searching.
