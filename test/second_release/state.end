
3706927156 17359 23 4 6415
