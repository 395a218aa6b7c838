test parse_memory_limit {
  "cpu=8,mem=3M,node=2" => :per_node(2)
  "cpu=8"               => :unlisted
  "mem=0,node=1"        => :unlisted
  "mem=lots,node=1"     => :unreadable
  "mem=0"               => :unreadable
}
