{
  "id": "bio101",
  "assignments": {
    "essay1": {
      "due_at": "2027-01-15T12:00:00Z",
      "points_possible": 100,
      "extensions": [{"student": "cy", "due_at": "2027-01-20T12:00:00Z"}],
      "submissions": [
        {"student": "ann", "submitted_at": "2027-01-15T12:10:00Z", "grade": 90, "comments": []},
        {"student": "bo", "submitted_at": "2027-01-16T13:00:00Z", "grade": null, "comments": []},
        {"student": "cy", "submitted_at": "2027-01-18T09:00:00Z", "grade": null, "comments": []},
        {"student": "di", "submitted_at": "2027-01-14T16:00:00Z", "grade": null, "comments": []}
      ]
    }
  }
}
