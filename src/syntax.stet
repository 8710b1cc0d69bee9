// `script` is a position in the list of scripts. `serial` tells apart the things on one line.
pub data Site { script: Int, line: Int, serial: Int }
