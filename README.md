# Orchestra service call rota

An HTTP service where orchestra managers call players to rehearsals and concerts by rotation.
