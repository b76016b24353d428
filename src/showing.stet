// Proves that `show_limits` only changes what a reply shows. The server never calls this code.
part of service

// From any state, a request gets the same verdict or error whether or not limits are shown, and has
// the same effect on every budget and count.
pub fn showing_limits_changes_no_verdict(
  service: Service,
  id: Name,
  request: Request,
  now: Instant,
) -> ProofOnly<Bool> {
  claim result

  var showing = Service { ..service, show_limits: true }
  var hiding = Service { ..service, show_limits: false }
  is_same = showing.outcome(id, request, now) == hiding.outcome(id, request, now)
  proof_only(is_same and identical(showing.limiter, hiding.limiter))
}

type Outcome = decided(Verdict) | failed(Problem)

fn Service.outcome(edit self, id: Name, request: Request, now: Instant) -> Outcome {
  decision = @check(id, request, now) catch problem { return :failed(problem) }
  :decided(decision.verdict)
}
