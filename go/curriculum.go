// Package curriculum moves invented students through a curriculum, and reports what delays their
// graduation. Any number of goroutines may call it at once.
package curriculum

// #cgo LDFLAGS: ${SRCDIR}/lib/libcurriculum.a -lm
// #include <stdlib.h>
// #include "lib/curriculum.h"
import "C"

import (
	"cmp"
	_ "embed"
	"encoding/json"
	"fmt"
	"runtime"
	"unsafe"
)

// Go's cache doesn't look at an archive in LDFLAGS, so this makes it notice a new build.
//
//go:embed lib/libcurriculum.a
var _ string

// DefaultMemoryLimit is the MemoryLimit of a Scenario that doesn't set one.
const DefaultMemoryLimit = 4 << 30

// InvalidError says which part of a scenario is wrong, and why.
type InvalidError struct{ Message string }

func (e *InvalidError) Error() string { return "invalid scenario: " + e.Message }

// ParseScenario reads a scenario from JSON. Unlike json.Unmarshal, it refuses an unknown field or a
// missing one, so a pass_rate that was left out isn't taken for 0.
func ParseScenario(source []byte) (Scenario, error) {
	var scenario Scenario
	err := call(source, DefaultMemoryLimit, &scenario, func(heap *C.curriculum_Heap, in C.curriculum_Bytes, out *outcome) status {
		return C.curriculum_try_parse_scenario_json(heap, in, out)
	})
	return scenario, err
}

// Simulate runs every cohort until its students have graduated or left. The same scenario always
// gives the same report. A scenario that makes no sense gives an *InvalidError.
func Simulate(scenario Scenario) (Report, error) {
	var report Report
	err := run(scenario, &report, func(heap *C.curriculum_Heap, in C.curriculum_Bytes, out *outcome) status {
		return C.curriculum_try_simulate_json(heap, in, out)
	})
	return report, err
}

// RankFixes measures which scheduling decisions delay graduation most. It takes up to count of the
// decisions that turned students away, and for each runs the same students again with that one
// reversed. So it takes about count+1 times as long as Simulate.
func RankFixes(scenario Scenario, count uint32) (Ranking, error) {
	var ranking Ranking
	err := run(scenario, &ranking, func(heap *C.curriculum_Heap, in C.curriculum_Bytes, out *outcome) status {
		return C.curriculum_try_rank_fixes_json(heap, in, C.uint32_t(count), out)
	})
	return ranking, err
}

type (
	outcome = C.curriculum_TextOrRefusal
	status  = C.curriculum_TryStatus
	export  = func(*C.curriculum_Heap, C.curriculum_Bytes, *outcome) status
)

func run(scenario Scenario, answer any, function export) error {
	source, err := json.Marshal(scenario)
	if err != nil {
		return &InvalidError{err.Error()}
	}
	return call(source, cmp.Or(scenario.MemoryLimit, DefaultMemoryLimit), answer, function)
}

// call passes JSON to one of the library's exports, and decodes its result into answer.
func call(source []byte, limit uint64, answer any, function export) error {
	// The reason that a call stopped belongs to its thread.
	runtime.LockOSThread()
	defer runtime.UnlockOSThread()

	// The library points into its heap, so Go mustn't own that. Freeing it frees the result too.
	heap := (*C.curriculum_Heap)(C.calloc(1, C.sizeof_curriculum_Heap))
	defer C.free(unsafe.Pointer(heap))
	defer C.curriculum_free_heap(heap)
	heap.limit = C.size_t(limit)

	in := C.curriculum_Bytes{data: (*C.uint8_t)(unsafe.SliceData(source)), size: C.size_t(len(source))}
	var out outcome
	if function(heap, in, &out) != C.curriculum_RETURNED {
		return fmt.Errorf("the simulation stopped, with a MemoryLimit of %d bytes: %s", limit, C.GoString(C.curriculum_stopped()))
	}

	if out.kind != C.curriculum_TextOrRefusal_ok {
		refusal := (*C.curriculum_Refusal)(unsafe.Pointer(&out.anon0))
		return &InvalidError{string(borrow(&refusal.message))}
	}
	return json.Unmarshal(borrow((*C.curriculum_Text)(unsafe.Pointer(&out.anon0))), answer)
}

// borrow returns a text's bytes, which are valid until its heap is freed.
func borrow(text *C.curriculum_Text) []byte {
	return unsafe.Slice((*byte)(unsafe.Pointer(text.data)), text.size)
}
