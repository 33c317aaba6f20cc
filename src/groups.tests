import ./prices { ServerSize }
import ./series { Series }

const estate = Estate {
  hours: 2,
  apart: [],
  sizes: [
    ServerSize { name: "small", capacity: PerResource { cpu: 100, memory: 100 }, price: 10 },
    ServerSize { name: "large", capacity: PerResource { cpu: 150, memory: 150 }, price: 20 },
  ],
  headroom: 0,
}

// Firms up the most hopeful offer for two services that each peak at 90, in different hours.
fn firmed(quiet_cpu: Amount, quiet_memory: Amount) -> Offer? {
  groups = Groups(estate, [
    PerResource { cpu: Series.of([90, 0]), memory: Series.of([90, 0]) },
    PerResource { cpu: Series.of([quiet_cpu, 90]), memory: Series.of([quiet_memory, 90]) },
  ])
  spared = PerResource<u32> { cpu: 90, memory: 90 }
  hopeful = Offer { saving: 1000, spared, older: 0, newer: 1, certainty: :estimated }
  groups.firm_up(try groups.firm_up(hopeful))
}

test "an offer is exact once both resources have been read" {
  offer = firmed(10, 5) else panic("the pair saves")
  expect offer.certainty is :exact and offer.saving == 1000
  expect offer.spared == PerResource { cpu: 80, memory: 85 }
}

test "an offer is dropped if the pair needs a size that costs as much as both, or none holds it" {
  quiet: Amount = each(11, 61)
  expect firmed(quiet, 0) is none and firmed(0, quiet) is none
}
