
3426302352 6865 11 2 3144
