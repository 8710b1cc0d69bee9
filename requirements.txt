# List every package with its version, as pip freeze does, those that your own packages need included.
