// Package leaderboard is the puzzle site's older leaderboard. It records results, and works out and
// sorts everyone's totals again for each question.
package leaderboard

import (
	"errors"
	"slices"
	"sort"
)

// The reasons for which a change is refused. A refused change leaves the board as it was.
var (
	ErrIDInUse          = errors.New("that id is already in use")
	ErrDayHasPassed     = errors.New("that day has passed")
	ErrNoSuchResult     = errors.New("there's no such result")
	ErrAlreadyStruckOut = errors.New("that result is already struck out")
	ErrNotStruckOut     = errors.New("that result isn't struck out")
	ErrNoSuchPlayer     = errors.New("there's no such player")
	ErrPlayerBanned     = errors.New("that player is banned")
	ErrAlreadyBanned    = errors.New("that player is already banned")
	ErrNotBanned        = errors.New("that player isn't banned")
)

// UntilLifted is the length of a ban that doesn't end by itself.
const UntilLifted = 0

// A Standing is one player's line in the standings.
type Standing struct {
	Rank   int
	Player string
	Total  int
}

// A Status says whether a result counts toward its player's total, or why it doesn't.
type Status int

const (
	StruckOut Status = iota
	Expired
	Withheld
	Counted
	Spare
)

// A Listed is one line in the list of a player's results.
type Listed struct {
	ID     string
	Score  int
	Day    int
	Status Status
}

type result struct {
	id        string
	player    string
	score     int
	day       int
	struckOut bool
}

type ban struct {
	since int
	days  int
}

// A Board holds one season's results. Questions may run together, but a change has to run alone.
type Board struct {
	best     int
	window   int
	today    int
	results  []*result
	byID     map[string]*result
	byPlayer map[string][]*result
	bans     map[string]ban // A ban stays here after it has run its time.
}

// New returns an empty board on day 0. A player's total is the sum of their best results from the
// last window days, today included.
func New(best, window int) *Board {
	return &Board{
		best:     best,
		window:   window,
		byID:     map[string]*result{},
		byPlayer: map[string][]*result{},
		bans:     map[string]ban{},
	}
}

// Submit records a result for today.
func (b *Board) Submit(id, player string, score int) error {
	if _, found := b.byID[id]; found {
		return ErrIDInUse
	}
	if b.IsBanned(player) {
		return ErrPlayerBanned
	}
	r := &result{id: id, player: player, score: score, day: b.today}
	b.results = append(b.results, r)
	b.byID[id] = r
	b.byPlayer[player] = append(b.byPlayer[player], r)
	return nil
}

// StartDay moves the calendar on, which expires the results that are no longer recent.
func (b *Board) StartDay(day int) error {
	if day < b.today {
		return ErrDayHasPassed
	}
	b.today = day
	return nil
}

// Disqualify strikes a result out, until it's reinstated.
func (b *Board) Disqualify(id string) error {
	r, found := b.byID[id]
	if !found {
		return ErrNoSuchResult
	}
	if r.struckOut {
		return ErrAlreadyStruckOut
	}
	r.struckOut = true
	return nil
}

// Reinstate undoes a strike. The result keeps its own day.
func (b *Board) Reinstate(id string) error {
	r, found := b.byID[id]
	if !found {
		return ErrNoSuchResult
	}
	if !r.struckOut {
		return ErrNotStruckOut
	}
	r.struckOut = false
	return nil
}

// Ban takes a player out of the standings for some days, today included, or UntilLifted.
func (b *Board) Ban(player string, days int) error {
	if len(b.byPlayer[player]) == 0 {
		return ErrNoSuchPlayer
	}
	if b.IsBanned(player) {
		return ErrAlreadyBanned
	}
	b.bans[player] = ban{since: b.today, days: days}
	return nil
}

// Unban lifts a player's ban.
func (b *Board) Unban(player string) error {
	if len(b.byPlayer[player]) == 0 {
		return ErrNoSuchPlayer
	}
	if !b.IsBanned(player) {
		return ErrNotBanned
	}
	delete(b.bans, player)
	return nil
}

// IsBanned reports whether a player is banned today.
func (b *Board) IsBanned(player string) bool {
	latest, found := b.bans[player]
	return found && (latest.days == UntilLifted || b.today-latest.since < latest.days)
}

// Rank returns a player's rank, or false if they're banned or have no eligible result.
func (b *Board) Rank(player string) (int, bool) {
	all := b.standings()
	at, found := find(all, player)
	if !found {
		return 0, false
	}
	return all[at].Rank, true
}

// Page returns one page of the standings. The first is number 1, and one past the end is empty.
// With wholeTies, each page runs on to the end of a tie, and the next begins after it.
func (b *Board) Page(number, size int, wholeTies bool) []Standing {
	all := b.standings()
	if !wholeTies {
		return all[min((number-1)*size, len(all)):min(number*size, len(all))]
	}
	start, end := 0, 0
	for page := 1; page <= number && start < len(all); page++ {
		start, end = end, min(end+size, len(all))
		for end < len(all) && all[end].Total == all[end-1].Total {
			end++
		}
	}
	return all[start:end]
}

// Rivals returns the players just above and just below one, or false if they're banned or have no
// eligible result.
func (b *Board) Rivals(player string, eachSide int) ([]Standing, bool) {
	all := b.standings()
	at, found := find(all, player)
	if !found {
		return nil, false
	}
	var rivals []Standing
	for i, standing := range all {
		if i != at && at-eachSide <= i && i <= at+eachSide {
			rivals = append(rivals, standing)
		}
	}
	return rivals, true
}

// Results lists all of a player's results, by highest score, then latest day, then id.
func (b *Board) Results(player string) []Listed {
	own := slices.Clone(b.byPlayer[player]) // Other questions may be reading the original.
	sort.Slice(own, func(i, j int) bool {
		if own[i].score != own[j].score {
			return own[i].score > own[j].score
		}
		if own[i].day != own[j].day {
			return own[i].day > own[j].day
		}
		return own[i].id < own[j].id
	})

	listed := make([]Listed, len(own))
	banned, counted := b.IsBanned(player), 0
	for i, r := range own {
		status := Spare
		switch {
		case r.struckOut:
			status = StruckOut
		case !b.isRecent(r):
			status = Expired
		case banned:
			status = Withheld
		case counted < b.best:
			status = Counted
			counted++
		}
		listed[i] = Listed{ID: r.id, Score: r.score, Day: r.day, Status: status}
	}
	return listed
}

func (b *Board) isRecent(r *result) bool {
	return r.day > b.today-b.window
}

// standings lists everyone who has an eligible result and isn't banned, best first. Players who tie
// share a rank, and are listed by name.
func (b *Board) standings() []Standing {
	eligible := map[string][]int{}
	for _, r := range b.results {
		if !r.struckOut && b.isRecent(r) {
			eligible[r.player] = append(eligible[r.player], r.score)
		}
	}

	all := make([]Standing, 0, len(eligible))
	for player, scores := range eligible {
		if b.IsBanned(player) {
			continue
		}
		sort.Sort(sort.Reverse(sort.IntSlice(scores)))
		total := 0
		for _, score := range scores[:min(b.best, len(scores))] {
			total += score
		}
		all = append(all, Standing{Player: player, Total: total})
	}

	sort.Slice(all, func(i, j int) bool {
		if all[i].Total != all[j].Total {
			return all[i].Total > all[j].Total
		}
		return all[i].Player < all[j].Player
	})
	for i := range all {
		if i > 0 && all[i].Total == all[i-1].Total {
			all[i].Rank = all[i-1].Rank
		} else {
			all[i].Rank = i + 1
		}
	}
	return all
}

func find(all []Standing, player string) (int, bool) {
	for i, standing := range all {
		if standing.Player == player {
			return i, true
		}
	}
	return 0, false
}
