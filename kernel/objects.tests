import ./core { Memory }
import ./pool { count_slots }

pub fn measure(objects: Objects, edit memory: Memory) { memory.objects = count_slots(objects.pool) }
