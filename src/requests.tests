// Gives the model's requests to the program.
import ./context { Reach }
import ./filter { Filter }
import ./model { Request }
import ./picker { Picking }

pub fn picking_for(request: Request) -> Picking {
  Picking {
    filter: Filter(request.matches(), request.excludes(), request.ignores_case),
    reach: Reach { before: request.before, after: request.after },
  }
}
