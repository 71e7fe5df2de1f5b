// How a script's copier tells its writers to stop.

pub locked port Run = Flag { stop, is_stopped }
pub type Flag { pub is_set: Bool = false }

pub fn Flag.stop(edit self) { @is_set = true }

pub fn Flag.is_stopped(self) -> Bool { @is_set }
