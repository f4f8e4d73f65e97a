.stage { position: relative; align-self: start; container-type: inline-size; }
