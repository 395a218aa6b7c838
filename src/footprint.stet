// Works out how much of its nodes a job keeps from others. A job that holds half of a node's memory
// and one of its cores has tied up half of the node, which is counted as half of the node's cores.
import ./units { Count, Mebibytes }

// A tie goes to the resource that comes first.
pub table Resource | label: Str {
  gpus             | "GPUs"
  cores            | "cores"
  memory           | "memory"
}

// Thousandths of a core, since a job seldom keeps a whole number of cores busy.
pub type Millicores = Int where 0 <= it < 1000 << 32

pub data Resources { millicores: Millicores, memory: Mebibytes, gpus: Count }

pub fn Resources.amount(self, resource: Resource) -> Int {
  match resource {
    :gpus => @gpus
    :cores => @millicores
    :memory => @memory
  }
}

pub fn Resources.fits_in(self, other: Resources) -> Bool {
  @millicores <= other.millicores and @memory <= other.memory and @gpus <= other.gpus
}

// What a job held, and all that its nodes have.
pub data Allocation { reserved: Resources, capacity: Resources } where reserved.fits_in(capacity)

// `idle` is the part of `tied_up` that a request for just what was used would have left free.
pub data Footprint { resource: Resource, tied_up: Millicores, idle: Millicores }

pub fn Allocation.footprint(self, used: Resources) -> Footprint {
  require used.fits_in(@reserved)

  // The job is charged for the resource that took the largest share of its nodes.
  claim result.tied_up == @share(result.resource)
  claim every other: Resource { @share(other) <= result.tied_up }

  // It's charged for at least its own cores, and at most the whole of its nodes.
  claim @reserved.millicores <= result.tied_up <= @capacity.millicores

  // Busy cores aren't waste, and a job that used all that it reserved wasted nothing.
  claim result.idle <= result.tied_up - used.millicores
  claim if used == @reserved { result.idle == 0 }

  resource = @dominant_resource()
  tied_up = @share(resource)
  ideal = Allocation { reserved: used, capacity: @capacity }
  Footprint { resource, tied_up, idle: tied_up - ideal.tied_up() }
}

pub fn Allocation.tied_up(self) -> Millicores { @share(@dominant_resource()) }

fn Allocation.dominant_resource(self) -> Resource {
  if @share(:gpus) >= max(@share(:cores), @share(:memory)) { return :gpus }
  if @share(:cores) >= @share(:memory) { :cores } else { :memory }
}

// The reserved fraction of one resource, as that fraction of the nodes' cores.
fn Allocation.share(self, resource: Resource) -> Millicores {
  spec whole = @capacity.amount(resource)
  spec exact = @capacity.millicores * @reserved.amount(resource)
  claim if whole == 0 { result == 0 } else { result * whole <= exact < (result + 1) * whole }

  amount = @reserved.amount(resource)
  if amount == 0 { return 0 }
  Int(i128(@capacity.millicores) * amount / @capacity.amount(resource))
}
