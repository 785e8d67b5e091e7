// The steps behind the claims in trucks.stet.
part of trucks

proof fn editions_add_up(truck: Truck) {
  claim Edition.all.sum(edition => carried(truck, edition)) == truck.loads.sum(load => load.copies)
  claim every edition: Edition {
    (carried(truck, edition) > 0)
      == any load in truck.loads { load.edition == edition and load.copies > 0 }
  }
}
