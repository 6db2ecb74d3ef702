// A queue that seldom holds more than one item, and takes no memory from the heap until it does.

pub type Queue<T: Owned + Copy> { oldest: T?, others: Deque<T> }
  claim if @oldest is none { @others.size == 0 }

pub fn Queue.new() -> Queue<T> {
  claim result.items().size == 0

  Queue { oldest: none, others: Deque() }
}

pub spec fn Queue.items(self) -> [T] {
  if @oldest is some(oldest) { [oldest] + @others.items() } else { [] }
}

pub fn Queue.first(self) -> T? {
  claim identical(result, @items().first())

  @oldest
}

pub fn Queue.push_back(edit self, take item: T) {
  claim identical(@items(), (old self).items() + [old item])

  if @oldest is none { @oldest = item } else { @others.push_back(item) }
}

pub fn Queue.pop_front(edit self) {
  claim if (old self).items().size > 0 { identical(@items(), (old self).items()[1..]) }

  @oldest = @others.pop_front()
}
