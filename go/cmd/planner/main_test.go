package main

import (
	"io"
	"os"
	"path/filepath"
	"strings"
	"testing"
)

func TestReadmeShowsWhatTheSamplePrints(t *testing.T) {
	var out strings.Builder
	if err := plan(&out, "college.json", 5); err != nil {
		t.Fatal(err)
	}
	readme, err := os.ReadFile("../../../README.md")
	if err != nil {
		t.Fatal(err)
	}
	if !strings.Contains(string(readme), out.String()) {
		t.Errorf("README.md doesn't show:\n%s", out.String())
	}
}

func TestBadFilesAreRefused(t *testing.T) {
	for source, want := range map[string]string{
		``: "invalid scenario",
		`{"seasons": ["fall"], "courses": [{"id": "A", "credits": 3}]}`: "pass_rate",
		`{"seasons": ["fall"], "students": [{"name": "Ann"}]}`:          "isn't allowed",
	} {
		path := filepath.Join(t.TempDir(), "bad.json")
		if err := os.WriteFile(path, []byte(source), 0o600); err != nil {
			t.Fatal(err)
		}
		if err := plan(io.Discard, path, 0); err == nil || !strings.Contains(err.Error(), want) {
			t.Errorf("%s: got %v, want an error about %s", source, err, want)
		}
	}
}
