// Hands out a batch's recordings to the cores, a few at a time.
//
// A core keeps the memory that its longest recording needed. So the longest go to the first core,
// which gets its fair share of all the samples, and the other cores stay small.

pub locked port Jobs = Agenda { next }

// A core that waits for the disk is idle, so it packs a group of files and saves them together.
const max_group_size = 8
const max_group_samples = 1 << 19

type Job { position: Size, length: Size }

// Both queues have the longest first.
pub type Agenda { long: Deque<Job>, short: Deque<Job>, cores: Int where it >= 1 }

pub fn Agenda.new(lengths: [Size], cores: Int) -> Agenda {
  require cores >= 1

  jobs = List.filled_by(lengths.size, position => Job { position, length: lengths[position] })
  var agenda = Agenda { long: Deque(), short: Deque(), cores }, share = lengths.sum() / cores
  for job in jobs.sorted_by(job => -job.length) {
    if share > 0 { agenda.long.push_back(job) } else { agenda.short.push_back(job) }
    share -= job.length
  }

  agenda
}

// Returns the positions of a core's next recordings, or none of them if all have been handed out.
pub fn Agenda.next(edit self, core: Int) -> List<Size> {
  // Groups shrink toward the end, so that the cores finish together.
  size = ((@long.size + @short.size) / (4 * @cores)).clamp(1, max_group_size)
  var group = List<Size>(), samples = 0
  while group.size < size and samples < max_group_samples {
    job = @take_one(core) else break
    group.push(job.position)
    samples += job.length
  }

  group
}

fn Agenda.take_one(edit self, core: Int) -> Job? {
  if core == 0 {
    @long.pop_front() else @short.pop_front()
  } else {
    @short.pop_front() else @long.pop_back()
  }
}
