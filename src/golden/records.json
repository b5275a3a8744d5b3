{
  "objects": [
    {
      "id": "7",
      "card": {
        "id": "7",
        "maker": "Attributed to the workshop of Jan Steen (1626-1679), Leiden",
        "date": "about 1660",
        "provenance": "Mary Hale, Bath, by 1662; possibly by descent to her son; pawned",
        "other_columns": {"title": "Jug"}
      },
      "events": [
        {
          "type": "making",
          "id": "7/making",
          "makers": [
            {
              "party": "party/1",
              "relation": {"kind": "workshop", "of": "party/2"},
              "certainty": "attributed",
              "quote": {
                "field": "maker",
                "start": 0,
                "end": 59,
                "text": "Attributed to the workshop of Jan Steen (1626-1679), Leiden"
              }
            }
          ],
          "places": [
            {
              "place": "place/1",
              "certainty": "attributed",
              "quote": {
                "field": "maker",
                "start": 0,
                "end": 59,
                "text": "Attributed to the workshop of Jan Steen (1626-1679), Leiden"
              }
            }
          ],
          "date": {
            "range": {"earliest": "1655-01-01", "latest": "1662-12-31"},
            "as_written": {"earliest": "1655-01-01", "latest": "1665-12-31"},
            "is_approximate": true,
            "latest_required_by": "7/ownership/1"
          },
          "date_certainty": "certain",
          "quotes": [
            {
              "field": "maker",
              "start": 0,
              "end": 59,
              "text": "Attributed to the workshop of Jan Steen (1626-1679), Leiden"
            },
            {"field": "date", "start": 0, "end": 10, "text": "about 1660"}
          ]
        },
        {
          "type": "ownership",
          "id": "7/ownership/1",
          "certainty": "certain",
          "owner": {
            "party": "party/3",
            "place": "place/2",
            "certainty": "certain",
            "quote": {
              "field": "provenance",
              "start": 0,
              "end": 24,
              "text": "Mary Hale, Bath, by 1662"
            }
          },
          "start": {
            "range": {"earliest": "1655-01-01", "latest": "1662-12-31"},
            "as_written": {"earliest": null, "latest": "1662-12-31"},
            "is_approximate": true,
            "earliest_required_by": "7/making"
          },
          "end": {
            "range": {"earliest": "1655-01-01", "latest": null},
            "as_written": {"earliest": null, "latest": null},
            "is_approximate": true,
            "earliest_required_by": "7/making"
          },
          "quote": {
            "field": "provenance",
            "start": 0,
            "end": 24,
            "text": "Mary Hale, Bath, by 1662"
          }
        },
        {
          "type": "acquisition",
          "id": "7/acquisition/2",
          "certainty": "possible",
          "method": "descent",
          "from": {
            "party": "party/3",
            "place": "place/2",
            "certainty": "possible",
            "quote": {
              "field": "provenance",
              "start": 0,
              "end": 24,
              "text": "Mary Hale, Bath, by 1662"
            }
          },
          "to": {
            "party": "party/4",
            "relation": {"kind": "son", "of": "party/3"},
            "certainty": "possible",
            "quote": {
              "field": "provenance",
              "start": 26,
              "end": 56,
              "text": "possibly by descent to her son"
            }
          },
          "date": {
            "range": {"earliest": "1655-01-01", "latest": null},
            "as_written": {"earliest": null, "latest": null},
            "is_approximate": true,
            "earliest_required_by": "7/making"
          },
          "quote": {
            "field": "provenance",
            "start": 26,
            "end": 56,
            "text": "possibly by descent to her son"
          }
        },
        {
          "type": "ownership",
          "id": "7/ownership/2",
          "certainty": "possible",
          "owner": {
            "party": "party/4",
            "relation": {"kind": "son", "of": "party/3"},
            "certainty": "possible",
            "quote": {
              "field": "provenance",
              "start": 26,
              "end": 56,
              "text": "possibly by descent to her son"
            }
          },
          "start": {
            "range": {"earliest": "1655-01-01", "latest": null},
            "as_written": {"earliest": null, "latest": null},
            "is_approximate": true,
            "earliest_required_by": "7/making"
          },
          "end": {
            "range": {"earliest": "1655-01-01", "latest": null},
            "as_written": {"earliest": null, "latest": null},
            "is_approximate": true,
            "earliest_required_by": "7/making"
          },
          "quote": {
            "field": "provenance",
            "start": 26,
            "end": 56,
            "text": "possibly by descent to her son"
          }
        }
      ],
      "findings": [
        {
          "kind": "unparsed",
          "message": "not in the phrase list, or not a date: \"pawned\"",
          "events": [],
          "quotes": [{"field": "provenance", "start": 58, "end": 64, "text": "pawned"}]
        },
        {
          "kind": "gap",
          "reason": "after_making",
          "message": "nothing links the first recorded owner to the making",
          "events": ["7/ownership/1"],
          "quotes": [
            {"field": "provenance", "start": 0, "end": 24, "text": "Mary Hale, Bath, by 1662"}
          ]
        },
        {
          "kind": "gap",
          "reason": "unparsed",
          "message": "wording that wasn't parsed may hide an owner",
          "events": ["7/ownership/2"],
          "quotes": [
            {
              "field": "provenance",
              "start": 26,
              "end": 56,
              "text": "possibly by descent to her son"
            },
            {"field": "provenance", "start": 58, "end": 64, "text": "pawned"}
          ]
        }
      ]
    }
  ],
  "parties": [
    {"id": "party/1", "description": "workshop of Jan Steen", "is_listed": false},
    {
      "id": "party/2",
      "name": "Jan Steen",
      "is_listed": true,
      "born": {"earliest": "1626-01-01", "latest": "1626-12-31"},
      "died": {"earliest": "1679-01-01", "latest": "1679-12-31"}
    },
    {"id": "party/3", "name": "Mary Hale", "is_listed": true},
    {"id": "party/4", "description": "her son", "is_listed": false}
  ],
  "places": [
    {"id": "place/1", "name": "Leiden", "is_listed": true},
    {"id": "place/2", "name": "Bath", "is_listed": true}
  ]
}
