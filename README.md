# One Sitting, Several Visas
Finds which passport and visa applications can share a crop of one photograph.
