// Who is asking, and what their job lets them do. Anyone who is signed in may read everything.
import error
import server/auth
import server/http { SignedIn }
import server/verbs { NoDatabase }
import ./inputs
import ./staff

// `role` is the number that stands for the job in the staff file. It isn't a rank.
pub table Job | role: Int {
  planner     | 1
  inspector   | 2
  clerk       | 3
}

pub fn sign_in(request: http.SignInRequest, staff_file: Path) -> auth.SignIn<Text> {
  auth.by_token(request.bearer(), staff.current_tokens(staff_file).value)
}

// `admit` can't take the request itself, but only a record whose fields are a handler's inputs.
data AdmitInputs { request: http.Request }

// Every write is one job's and comes through here, so none can forget to check its URL.
fn check_role_and_url(caller: SignedIn<Text>, request: http.Request, job: Job) {
  if caller.role != job.role {
    fail error.forbidden("This is the {job}'s job.", code: "wrong_role")
  }

  inputs.check_no_parameters(request)
}

pub check Planner { pub caller: SignedIn<Text> }

pub Planner is verbs.Caller<Text> {
  checks = ["planner"]
  fn admit(take by: SignedIn<Text>, given: AdmitInputs, edit _tx: NoDatabase) -> Planner {
    check_role_and_url(by, given.request, :planner)
    Planner { caller: by }
  }
}

pub check Inspector { pub caller: SignedIn<Text> }

pub Inspector is verbs.Caller<Text> {
  checks = ["inspector"]
  fn admit(take by: SignedIn<Text>, given: AdmitInputs, edit _tx: NoDatabase) -> Inspector {
    check_role_and_url(by, given.request, :inspector)
    Inspector { caller: by }
  }
}

pub check Clerk { pub caller: SignedIn<Text> }

pub Clerk is verbs.Caller<Text> {
  checks = ["clerk"]
  fn admit(take by: SignedIn<Text>, given: AdmitInputs, edit _tx: NoDatabase) -> Clerk {
    check_role_and_url(by, given.request, :clerk)
    Clerk { caller: by }
  }
}
