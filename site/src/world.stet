// The whole of the simulation. It runs on the CPU, and the modules in draw/ only read it.
import ./hill { Hill }
import ./hillside { Start }

pub type World { pub readonly hill: Hill }

pub fn World.new(start: Start) -> World { World { hill: hillside.make(start) } }
