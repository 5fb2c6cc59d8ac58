import ./pool { count_slots }

pub fn count_object_slots(objects: Objects) -> Size { count_slots(objects.pool) }
