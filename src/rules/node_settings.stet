// What a node is told when it starts. It's the same after every restart.
import ./fees { Policy }
import ./protocol { NodeId, ReconcilerCount }

// The reconcilers have the first ids, and the stations have the rest.
pub data NodeSettings { id: NodeId, reconcilers: ReconcilerCount, stations: Size, policy: Policy }

pub fn NodeSettings.is_reconciler(self) -> Bool { @id < @reconcilers }

pub fn NodeSettings.node_count(self) -> Int { @reconcilers + @stations }

// A node sends its log to each reconciler but itself.
pub spec fn NodeSettings.sends_log_to(self, node: NodeId) -> Bool {
  node < @reconcilers and node != @id
}
